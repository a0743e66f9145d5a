import ./attempt { Attempt }
import ./collection { Exhibit }
import ./gait { slab_height, slab_width }
import ./dinosaur { Dinosaur }
import ./posture { Poise, Posture }
import ./prints { Fossils, Glows }
import ./stone { Stone }

view Page() {
  <main class="dark">
    for exhibit in Exhibit.all {
      <div class="slab">
        <Stone/>
        <svg
          class={exhibit.name}
          viewBox="0 0 {slab_width} {slab_height}"
          role="img"
          aria-label={exhibit.title}
        >
          <Glows/>
          <Fossils attempt={Attempt(exhibit.slab())}/>
          <Dinosaur posture={Posture(exhibit.slab(), 0.0, Poise {})} life={0.0} display={0.0}/>
        </svg>
      </div>
    }
  </main>
}

// The bare slab. It has an <svg> to itself, so that its costly filters aren't run on every frame.
import ./framing

const outline = "M38 30L190 12 330 22 470 8 640 20 790 10 930 24 1040 14 1084 58 1090 210 1080 330 1092 480 1082 620 1088 716 1040 764 880 758 740 770 590 760 430 770 280 758 130 768 44 754 12 700 20 560 8 420 18 270 10 120Z"
const cracks = "M790 10l-14 52 22 40-18 46 10 38M798 102l44 20 20 36M8 420l58 12 34-16 52 22 30-4M100 416l12-44M590 760l16-48-20-34 14-40M1092 480l-50 18-26 40-44 8"

pub view Stone(is_wet: Bool) {
  <svg
    class="stone"
    class.wet={is_wet}
    viewBox="0 0 {framing.width} {framing.height}"
    aria-hidden="true"
  >
    <defs>
      <radialGradient id="lamplight" cx="45%" cy="40%" r="75%">
        <stop offset="0" stop-color="#85735e"/>
        <stop offset="1" stop-color="#51453c"/>
      </radialGradient>
      <filter
        id="grain"
        x="-2%"
        y="-2%"
        width="104%"
        height="106%"
        color-interpolation-filters="sRGB"
      >
        <feTurbulence
          type="fractalNoise"
          baseFrequency="0.008 0.02"
          numOctaves={if is_wet { 2 } else { 6 }}
          seed="7"
          result="noise"
        />
        <feDiffuseLighting surfaceScale="5" diffuseConstant="1.2" result="relief">
          <feDistantLight azimuth="240" elevation="52"/>
        </feDiffuseLighting>
        <feDisplacementMap
          in="SourceGraphic"
          in2="noise"
          scale="16"
          xChannelSelector="R"
          yChannelSelector="G"
        />
        <feComposite in2="relief" operator="arithmetic" k1="1"/>
      </filter>
    </defs>
    <g filter="url(#grain)" transform={framing.transform}>
      <path d={outline} fill="#2b231f" transform="translate(3 13)"/>
      <path d={outline} fill="url(#lamplight)" stroke="#8d7c68" stroke-width="2"/>
      if not is_wet { <path class="crack" d={cracks}/> }
      <g transform="translate(50 725) rotate(-28)"><Fern/></g>
      <g transform="translate(1055 55) rotate(140) scale(0.8)"><Fern/></g>
    </g>
  </svg>
}

view Fern() {
  <path class="fern" d="M0 0H150"/>
  for i in 0..11 {
    length = 30.0 - 2.4 * F64(i)
    <path class="fern" d="M{32 + 12 * i} {-length}l-12 {length}l12 {length}"/>
  }
}

<svg xmlns="http://www.w3.org/2000/svg" viewBox="-30 -35 60 60">
  <rect x="-30" y="-35" width="60" height="60" rx="12" fill="#33281f"/>
  <path fill="#ffbe55" transform="rotate(-90)" d="M-19 0C-19-4-16-6-13-7L-14-17-7-9C0-12 8-18 18-19C13-12 6-9 3-5C12-6 21-4 29 0C21 4 12 6 3 5C7 9 15 13 20 21C8 20-2 13-10 9C-15 8-19 5-19 0Z"/>
</svg>

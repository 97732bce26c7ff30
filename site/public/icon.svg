<svg xmlns="http://www.w3.org/2000/svg" viewBox="-24 -46 80 80">
  <path fill="#a79c9a" d="M-16 0C-16-16-2-22 12-18C26-14 38-4 48 2C50 8 42 12 32 14C12 22-16 22-16 0Z"/>
  <circle cx="-6" cy="-19" r="13" fill="#f2aaa6" stroke="#a79c9a" stroke-width="5"/>
  <circle cx="48" cy="3" r="5" fill="#e4777f"/>
  <circle cx="21" cy="-5" r="5" fill="#21151a"/>
</svg>

<svg xmlns="http://www.w3.org/2000/svg" viewBox="0 0 900 120">
  <defs>
    <path id="pine" d="M0-50 9-32H5L14-16H8L18 0H2V8H-2V0H-18L-8-16H-14L-5-32H-9Z"/>
  </defs>
  <circle cx="585" cy="36" r="15" fill="#f6dfa4"/>
  <path d="M0 120 150 72 215 88 330 34 420 80 500 52 590 84 680 48 790 92 900 120Z" fill="#3c665f"/>
  <path d="M330 34 306 45 322 46 331 53 340 46 354 46ZM680 48 660 56 674 57 682 62 689 56 700 56Z" fill="#8fb0a5"/>
  <g fill="#16302b">
    <path d="M120 120Q450 88 800 120Z"/>
    <use href="#pine" transform="translate(262 110) scale(.7)"/>
    <use href="#pine" transform="translate(330 104)"/>
    <use href="#pine" transform="translate(365 100) scale(1.35)"/>
    <use href="#pine" transform="translate(528 100) scale(1.15)"/>
    <use href="#pine" transform="translate(560 104) scale(.8)"/>
    <use href="#pine" transform="translate(650 108) scale(.7)"/>
  </g>
  <path d="M468 52q-7-8 1-14t2-16" fill="none" stroke="#cfe0d8" stroke-width="3" stroke-linecap="round" opacity=".5"/>
  <path d="M464 56h8v18h-8Z" fill="#16302b"/>
  <path d="M416 107V80l32-23 32 23v27Z" fill="#b5472f"/>
  <path d="m410 83 38-28 38 28" fill="none" stroke="#f4ecdc" stroke-width="4" stroke-linecap="round" stroke-linejoin="round"/>
  <path d="M425 85h15v13h-15ZM445 69h6v7h-6Z" fill="#ffd678"/>
  <path d="M432.5 85v13M425 91.5h15" stroke="#b5472f" stroke-width="1.5"/>
  <path d="M456 85h13v22h-13Z" fill="#5c2418"/>
</svg>

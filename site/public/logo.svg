<svg xmlns="http://www.w3.org/2000/svg" viewBox="-6 -8 112 112">
  <defs>
    <path id="star" d="M46 6q4-7 8 0l12 23 26 4q8 2 2 8L76 59l4 26q1 8-6 5L50 78 26 90q-7 3-6-5l4-26L6 41q-6-6 2-8l26-4z"/>
    <clipPath id="inside"><use href="#star"/></clipPath>
  </defs>
  <use href="#star" y="6" fill="#17457f"/>
  <g clip-path="url(#inside)" fill="none">
    <rect width="100" height="100" fill="#2674d6"/>
    <path d="M-5 52C25 60 28 12 62 14" stroke="#fcd426" stroke-width="24"/>
    <path d="M8 88C48 84 40 36 100 40" stroke="#e23448" stroke-width="17"/>
    <path d="M20 98C58 92 52 50 100 52" stroke="#f7f3ea" stroke-width="5"/>
  </g>
</svg>

<svg xmlns="http://www.w3.org/2000/svg" viewBox="-6 -3 30 30">
  <rect x="-6" y="-3" width="30" height="30" rx="7" fill="#1a1838"/>
  <path d="M6 6C4.5 0 13.5 0 12 6" fill="none" stroke="#ffb347" stroke-width="1.3"/>
  <path fill="#ffb347" fill-rule="evenodd" d="M3 9L7 5H11L15 9ZM4 10H14Q17 15 14 20H4Q1 15 4 10ZM9 18.5Q13 17 9 11.5Q5 17 9 18.5ZM3 21H15V23H3Z"/>
</svg>

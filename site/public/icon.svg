<svg xmlns="http://www.w3.org/2000/svg" viewBox="0 0 32 32">
  <path d="M16 2 30 9 16 16 2 9Z" fill="#e6bb80"/>
  <path d="M2 9 16 16V31L2 24Z" fill="#c08f52"/>
  <path d="M30 9 16 16V31L30 24Z" fill="#9a6d3a"/>
  <path d="M20 18 26 15V22L20 25Z" fill="#d92f36"/>
  <circle cx="15" cy="7" r="4" fill="#fff" stroke="#143540"/>
</svg>

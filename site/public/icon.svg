<svg xmlns="http://www.w3.org/2000/svg" viewBox="0 0 32 32">
  <path d="M16 3 3 12l5 17h8z" fill="#5cb6ff"/>
  <path d="m16 3 13 9-5 17h-8z" fill="#ffa14f"/>
  <circle cx="16" cy="17" r="6" fill="#3ecf9a" stroke="#10151b" stroke-width="2"/>
</svg>

<svg xmlns="http://www.w3.org/2000/svg" viewBox="-6 -4 76 76">
  <circle cx="32" cy="34" r="38" fill="#2f6b4f"/>
  <g transform="rotate(40 32 33)" fill="#fffefa">
    <path d="M32 22C20 13 7 22 1 43c10-10 20-13 31-9c11-4 21-1 31 9C57 22 44 13 32 22zM28 38l-3 26l7-15l7 15l-3-26z"/>
    <ellipse cx="32" cy="27" rx="5.5" ry="18"/>
  </g>
</svg>

<svg xmlns="http://www.w3.org/2000/svg" viewBox="0 0 32 32">
  <rect width="32" height="32" rx="6" fill="#2b1c14"/>
  <path d="M2 27C9 26 13 18 17 10C21 16 25 23 30 27Z" fill="#f3c983"/>
  <path d="M17 10C21 16 25 23 30 27H17C21 22 15 17 17 10Z" fill="#c07a41"/>
</svg>

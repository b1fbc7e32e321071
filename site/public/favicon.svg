<svg xmlns="http://www.w3.org/2000/svg" viewBox="0 0 32 32">
  <rect width="32" height="32" rx="8" fill="#1f5f55"/>
  <ellipse cx="11" cy="19" rx="3.5" ry="6.5" fill="#fbf8f2"/>
  <ellipse cx="21" cy="13" rx="3.5" ry="6.5" fill="#fbf8f2"/>
</svg>

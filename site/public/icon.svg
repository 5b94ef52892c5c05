<svg xmlns="http://www.w3.org/2000/svg" viewBox="0 0 32 32">
  <path d="M2 17a14 14 0 0 0 28 0z" fill="#1d9ba0"/>
  <ellipse cx="16" cy="17" rx="14" ry="3.5" fill="#6fe3d4"/>
  <circle cx="16" cy="7" r="4.5" fill="none" stroke="#f5b95c" stroke-width="2.5"/>
</svg>

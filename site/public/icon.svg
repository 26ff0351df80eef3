<svg xmlns="http://www.w3.org/2000/svg" viewBox="0 0 100 100" fill="none">
  <rect width="100" height="100" rx="18" fill="#a5cc7b"/>
  <path d="M0 40 A60 60 0 0 1 60 100" stroke="#96704a" stroke-width="46" stroke-dasharray="11 13" stroke-dashoffset="-6"/>
  <path d="M0 27 A73 73 0 0 1 73 100 M0 53 A47 47 0 0 1 47 100" stroke="#2b2f3a" stroke-width="7"/>
</svg>

<svg xmlns="http://www.w3.org/2000/svg" viewBox="-76 -92 152 152">
  <rect x="-76" y="-92" width="152" height="152" rx="30" fill="#212936"/>
  <path fill="#b07f4a" d="M34-16C24-18 14-25 0-28C-24-33-50-22-54 4C-56 20-48 36-34 36H30C38 28 44 16 44 0Z"/>
  <path fill="#fff" d="M37-24C29-38 27-58 33-73C45-62 50-42 46-24ZM33-21C19-30 10-50 10-67C26-60 39-42 41-24ZM29-14C29-26 40-31 49-28C57-25 65-17 68-10C70-4 64 1 56 2C44 4 30 0 29-14Z"/>
  <circle cx="51" cy="-16" r="4" fill="#17100c"/>
</svg>

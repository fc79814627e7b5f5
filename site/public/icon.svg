<svg xmlns="http://www.w3.org/2000/svg" viewBox="-12 -72 52 52">
  <circle cx="9" cy="-44" r="18" fill="#ffdf6b"/>
  <path d="M 22 -46 q 7 2 16 2 q 3 4 -1 6 h -15 Z" fill="#ff8f3c"/>
  <circle cx="15" cy="-46" r="3" fill="#2b1d12"/>
  <path d="M -9.5 -47 Q -11 -66 7 -65 Q 19 -65 24 -55 Q 5 -56 -9.5 -47 Z" fill="#ff7d73"/>
  <circle cx="0" cy="-67" r="4.5" fill="#ff7d73"/>
</svg>

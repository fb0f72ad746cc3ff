<svg xmlns="http://www.w3.org/2000/svg" viewBox="0 0 900 100">
  <path fill="#821a3f" d="M0 70 70 38l50 26 80-52 70 56 50-24 60 34 90-70 80 58 40-20 70 34 80-56 90 54 70-8v30H0z"/>
  <path fill="#a8476a" d="m200 12 24 19-15-3-9 9-10-10-18 3zm270-4 29 21-17-3-12 11-11-12-17 5zm270 16 23 14-14-1-9 7-8-8-11 1z"/>
  <path fill="#5a0d29" d="m0 88 110-20 120 24 130-20 110 20 140-18 130 20 90-16 70 10v12H0z"/>
</svg>

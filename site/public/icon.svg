<svg xmlns="http://www.w3.org/2000/svg" viewBox="-1 -0.5 6 6">
  <path d="M2 0h2v1H3v4H2V4H1v1H0V3h2z" fill="#e9a93a"/>
  <path d="M0 3h2V2h1v2H0z" fill="#d9304a"/>
  <path d="M.4 4l1-1h.4l-1 1zM1.6 4L3 2.6V3L2 4z" fill="#fff8ec"/>
  <circle cx="2.6" cy=".45" r=".17" fill="#33200f"/>
</svg>

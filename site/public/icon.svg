<svg xmlns="http://www.w3.org/2000/svg" viewBox="-12 -12 24 24">
  <path d="M-11 1L-6 -3V9L-11 6ZM11 1L6 -3V9L11 6Z" fill="#a9dca5"/>
  <path d="M0 -9L10 1L0 11L-10 1Z" fill="#55ab52"/>
  <g fill="#fff" stroke="#33291f" stroke-width="0.6"><circle cx="-4" cy="-5" r="3"/><circle cx="4" cy="-5" r="3"/></g>
  <g fill="#2b231b"><circle cx="-4" cy="-5" r="1.6"/><circle cx="4" cy="-5" r="1.6"/></g>
</svg>

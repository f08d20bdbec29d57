<svg xmlns="http://www.w3.org/2000/svg" viewBox="-5 -5 10 10">
  <rect x="-5" y="-5" width="10" height="10" rx="2" fill="#14352e"/>
  <path d="M-2.5 -2.5h5l-5 5h5z" fill="none" stroke="#f2c14e" stroke-width=".5" stroke-linejoin="round"/>
  <path d="M-2.5 -2.5h0M2.5 -2.5h0M0 0h0M-2.5 2.5h0M2.5 2.5h0" stroke="#f7f0df" stroke-width="1.9" stroke-linecap="round"/>
</svg>

<svg xmlns="http://www.w3.org/2000/svg" viewBox="-12 -12 24 24"><circle r="12" fill="#08496a"/><path d="M9 0Q3 -7 -5 -1L-9 -4L-8 0L-9 4L-5 1Q3 7 9 0Z" fill="#f2fafc"/></svg>

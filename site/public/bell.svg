<svg xmlns="http://www.w3.org/2000/svg" viewBox="-34 6 68 68"><circle cy="66" r="7" fill="#8d7238"/><path fill="#e2b350" d="M-27 60C-18 52-18 42-17 28C-16 4 16 4 17 28C18 42 18 52 27 60V65H-27Z"/></svg>

<svg xmlns="http://www.w3.org/2000/svg" viewBox="-11 -11 22 22"><circle r="10" fill="#fff" stroke="#14201d" stroke-width="1.4"/><path d="M0 0H10A10 10 0 0 1 0 10ZH-10A10 10 0 0 1 0 -10Z" fill="#14201d"/></svg>

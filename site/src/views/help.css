.lesson { display: grid; grid-template-columns: repeat(auto-fit, minmax(15rem, 1fr)); gap: 0.5rem 1.5rem; align-items: center; }
p, li { font-size: 0.95rem; line-height: 1.5; }
p + p { margin-top: 0.6rem; }

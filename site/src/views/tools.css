.tools { display: flex; flex-wrap: wrap; align-items: center; padding: 0.4rem; }

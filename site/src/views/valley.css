.sun { fill: light-dark(#fff8d6, #f4efd8); stroke: #fff8d633; stroke-width: 44; }
.far-hills { fill: light-dark(#86b2ad, #253c54); }
.near-hills { fill: light-dark(#74a784, #21434a); }
.lake { fill: light-dark(#8fd0e6, #46658f); }
.meadow { fill: light-dark(#a6cb6c, #2f5641); }
.pasture { fill: light-dark(#93bf5c, #284b39); }

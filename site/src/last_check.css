h1 { margin-bottom: 2.5rem; }
h2 { margin-top: 5rem; scroll-margin-top: 2rem; }

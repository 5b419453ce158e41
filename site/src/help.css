.help { width: 38rem; }
h2 { font-size: 1.6rem; outline: none; }
li + li { margin-top: 0.4rem; }

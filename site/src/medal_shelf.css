.medals { display: grid; gap: 0.8rem; grid-template-columns: repeat(auto-fill, minmax(min(18rem, 100%), 1fr)); list-style: none; margin: 0; padding: 0; }
li { align-items: center; display: grid; gap: 0.6rem; grid-template-columns: auto 1fr; margin: 0; }
.disc { border: 2px dashed var(--rule); border-radius: 50%; color: #b9a686; display: grid; font-size: 1.2rem; height: 2.8rem; place-items: center; width: 2.8rem; }
.won .disc { background: var(--brass); border: 2px solid #c58f1c; color: var(--ink); }

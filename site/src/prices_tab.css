.deal { align-items: center; font-family: var(--font-heading); font-size: 1.08rem; font-weight: 700; }
.deal:not(:first-child), h3 { border-top: 1px dashed var(--rule); padding-top: 0.6rem; width: 100%; }

.price { align-items: center; display: grid; gap: 0.4rem; grid-template-columns: 6.8rem minmax(0, 1fr) 2.3rem; }
.price input { height: 1.4rem; min-height: 0; width: 100%; }
.price b { font-variant-numeric: tabular-nums; text-align: right; }
.withdrawn { opacity: 0.6; }

.vote-nicks { --vote: var(--nick); }
.vote-job { --vote: #b4552a; }
.vote-promise { --vote: var(--brass); }

.poll { align-items: center; display: grid; font-size: 0.8rem; grid-template-columns: 3.8rem 1fr; }
.votes { display: grid; gap: 1px; grid-template-columns: repeat(34, 1fr); }
.votes i { background: var(--vote); border-radius: 4px 4px 1px 1px; height: 0.85rem; }

.tally { display: flex; font-size: 0.78rem; justify-content: space-between; line-height: 1.2; list-style: none; margin: 0; padding: 0; }
.tally li { border-left: 5px solid var(--vote); border-radius: 3px; margin: 0; padding-left: 0.4rem; }
.tally b { display: block; font-size: 1.15rem; }

<svg xmlns="http://www.w3.org/2000/svg" viewBox="0 0 32 32"><path fill="#c4722f" d="M4 3h12v10q2 4 8 5t6 7H3z"/><path fill="#3a2218" d="M3 24h27v4H14l-3-1v2H3z"/></svg>

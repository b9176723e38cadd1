<svg xmlns="http://www.w3.org/2000/svg" viewBox="0 0 40 40"><path d="M6 14q3-3 6 0t6 0M21 27q3-3 6 0t6 0" fill="none" stroke="#fff" stroke-width="1.4" stroke-linecap="round" opacity=".8"/></svg>

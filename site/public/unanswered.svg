<svg xmlns="http://www.w3.org/2000/svg" viewBox="0 0 40 40"><path d="M29.5 29a2.5 2.5 0 1 1 3.7 2.2q-1.2.6-1.2 1.8M32 35.5v.1" fill="none" stroke="#a86a00" stroke-width="1.3" stroke-linecap="round" opacity=".75"/></svg>

<svg xmlns="http://www.w3.org/2000/svg" viewBox="0 0 40 40"><path d="M4 4h36M4 12h36M4 20h36M4 28h36M4 36h36" stroke="#7a5200" stroke-width="1.6" stroke-linecap="round" stroke-dasharray="0 8" opacity=".4"/></svg>

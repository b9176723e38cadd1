<svg xmlns="http://www.w3.org/2000/svg" viewBox="0 0 40 40"><path d="M-5 5L5-5M-5 15L15-5M-5 25L25-5M-5 35L35-5M-5 45L45-5M5 45L45 5M15 45l30-30M25 45l20-20M35 45l10-10" stroke="#c2372a" stroke-width="1.1" opacity=".45"/></svg>

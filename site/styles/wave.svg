<svg xmlns="http://www.w3.org/2000/svg" viewBox="0 0 14 16" preserveAspectRatio="none"><path d="M7-8q-8 4 0 8t0 8t0 8t0 8" fill="none" stroke="#000" stroke-width="2"/></svg>

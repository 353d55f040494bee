<svg xmlns="http://www.w3.org/2000/svg" viewBox="0 0 32 32"><path d="M8 1h16v9L8 16z" fill="#d3a594"/><path d="M8 22l16-6v15H8z" fill="#6c7d6e"/><path d="M3 21l26-10" stroke="#1f9bde" stroke-width="3.5" stroke-linecap="round"/></svg>

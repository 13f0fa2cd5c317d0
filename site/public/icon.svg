<svg xmlns="http://www.w3.org/2000/svg" viewBox="-10 0 120 120"><path d="M50 5C74 5 93 44 93 74C93 100 74 115 50 115C26 115 7 100 7 74C7 44 26 5 50 5Z" fill="#ffcf3f" stroke="#4a2f1b" stroke-width="7"/><path d="M9 64L27 76L42 58L58 76L73 58L91 68" fill="none" stroke="#4a2f1b" stroke-width="7" stroke-linejoin="round"/></svg>

<svg xmlns="http://www.w3.org/2000/svg" viewBox="-8 -2 48 48"><g stroke="#7e2a20" stroke-linejoin="round"><path fill="#c2493a" d="M0 0h14v26l11 3l-3.5 14L10 40L0 26z"/><path fill="#fbf1d9" d="M0 26v5q0 7 10 9l4-14zM25 29c9 2.5 6 16.5-3.5 14z"/></g></svg>

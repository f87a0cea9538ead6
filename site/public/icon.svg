<svg xmlns="http://www.w3.org/2000/svg" viewBox="0 0 32 32"><rect width="32" height="32" rx="6" fill="#12131d"/><path d="M8 0h16c-5 3-6 8-8 14C14 8 13 3 8 0M7 32c5-2 5-10 9-10s4 8 9 10" fill="#ffce6e"/><circle cx="16" cy="18" r="2" fill="#6cc8ea"/></svg>

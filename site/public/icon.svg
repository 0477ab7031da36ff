<svg xmlns="http://www.w3.org/2000/svg" viewBox="0 0 32 32"><rect width="32" height="32" rx="8" fill="#0b6e75"/><circle cx="16" cy="16" r="8" fill="#f7c04a"/></svg>

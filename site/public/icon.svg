<svg xmlns="http://www.w3.org/2000/svg" viewBox="0 0 32 32"><rect width="32" height="32" rx="7" fill="#27406e"/><text x="16" y="23" font-family="Georgia, serif" font-size="22" font-weight="bold" text-anchor="middle" fill="#fff">§</text></svg>

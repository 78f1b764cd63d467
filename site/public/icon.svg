<svg xmlns="http://www.w3.org/2000/svg" viewBox="0 0 32 32"><path d="M1 15h30v13h-6q-2-8-9-8t-9 8H1z" fill="#cf6a32"/><circle cx="16" cy="8" r="5" fill="#4b93a8"/></svg>

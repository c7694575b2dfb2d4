// The same game with another notebook, which only a test may swap in whole.
pub fn with_book(take app: App, take book: Notebook) -> App { App { ..app, book } }

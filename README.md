# drafts
A small file system inside a document, where any folder can be opened as a draft and then committed to its parent or thrown away.

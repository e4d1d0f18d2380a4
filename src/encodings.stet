// How the bytes of a drawing's paths stand for letters.

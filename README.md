# lineheights

A Stet package that finds the true ink bounds of translated text, and chooses line spacing that keeps the marks above and below letters from being clipped.

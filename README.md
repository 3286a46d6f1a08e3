# rotation
A Stet package that learns how each option's reward fades with repetition and recovers with rest, and plans a short rotation that doesn't wear out the favorites.

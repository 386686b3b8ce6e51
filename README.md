# shrinkflash

A flash layer that gives worn blocks a second life at lower density, and negotiates a smaller
capacity with its host as they fade.

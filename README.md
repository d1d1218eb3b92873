# mainslink
A power-line link for reading meters over a village's mains. It measures the noise on each carrier
through the mains cycle, and negotiates maps of how many bits each can safely hold.

# divelog

Turns divers' depth recordings into a boat's dive log.

# Game discount waiting periods

An HTTP service that works out when a game may next be discounted.

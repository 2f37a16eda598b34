# A Haircut for Later

A barber's puzzle for the terminal. Give one haircut, step it through weeks of growth, and rewind to the chair until it suits every coming occasion.

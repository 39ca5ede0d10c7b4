/* A year's stays scroll here, so that the rest of the dialog stays in sight. */
.apart { max-height: 25vh; overflow-y: auto; overflow-wrap: anywhere }

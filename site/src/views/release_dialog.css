/* A year's stays scroll here, so that the question and its answers stay in sight. */
.misfits { max-height: 40vh; overflow-y: auto; overflow-wrap: anywhere }

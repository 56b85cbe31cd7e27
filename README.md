# Endless sample data endpoints

An HTTP service that serves millions of consistent, related fake records from a definition and a
seed, and stores only the changes that its callers make.

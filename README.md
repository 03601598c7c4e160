# Notices on the Lobby Screen

An HTTP service that turns approved building notices into repeating screen programs.

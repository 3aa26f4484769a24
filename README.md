# Talk Page Reply Finder

An HTTP service that works out who replied to whom from successive saves of a discussion page, and
fills subscribers' inboxes.

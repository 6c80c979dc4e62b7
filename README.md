# mobile

Turns a family tree or other hierarchy into a hanging mobile.

# Permission to Quote the News

An HTTP service that applies publishers' changing excerpt permissions to stories that share text.

# Tok Pisin, as a stand-in for a local language. A team would have a speaker check these files.
a e i o u ai au
b d f g h k l m n ng p r s t v w y

# Out Time Sign Off
A line server that keeps a film crew's out times, and checks their rest before the next call.

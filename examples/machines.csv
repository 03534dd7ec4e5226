build,change,tests
4160,Mac mini replaced,mac/*
4210,kernel update,linux/*

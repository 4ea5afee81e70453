# Recipe to Photo Prep

A TCP dialogue that follows ingredients through a recipe, and plans the extra batches for photographing its stages.

    stet build
    tmp/main --listen 127.0.0.1:7070

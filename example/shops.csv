id,town
1,Leeds
2,York
2,Hull

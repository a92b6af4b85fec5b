CORNERS
  kind  turn  sides         corners
  A     1/9   0.879, 1      plug.1
  B     2/9   0.653, 0.879  plug.2
  C     1/6   1, 0.653      plug.3
  D     1/4   1, 5          socket.1 socket.5'
  E     7/18  0.879, 1      socket.2
  F     7/9   0.653, 0.879  socket.3
  G     1/3   1, 0.653      socket.4
  H     1/4   5, 1          socket.5 socket.1'
  I     1/4   3, 5          socket.6 socket.7'
  J     1/4   5, 3          socket.7 socket.6'
  K     7/18  1, 0.879      socket.2'
  L     7/9   0.879, 0.653  socket.3'
  M     1/3   0.653, 1      socket.4'
  A corner that ends in ' is on a flipped tile.

COUNTING TEST
  shape   share of the tiles
  plug    1/2 to 1            50.0% to 100.0%
  socket  0 to 1/2            0.0% to 50.0%
  A repeating floor can only use socket flipped.
  No two shapes have a forced ratio.
  For example, these counts balance:
    4  plug
    2  socket, flipped
    2  meeting point B + L
    2  meeting point A + D + H + K
    1  meeting point 2C + 2M
    1  meeting point 2I + 2J
    1  meeting point 2A + 2B + 2C

NOT RULED OUT: the corners can balance. That isn't proof that a tiling exists.

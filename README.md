# Printable Mesh Mender

Repairs a binary STL file for 3D printing.

    stet build -o mesh-mender
    ./mesh-mender model.stl repaired.stl

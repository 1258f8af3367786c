unit,holder,signed_by,signed,revoked
E3,Carla Reyes,Dev Patel,2026-11-02,
W2,Sam Ortiz,Iris Novak,2026-10-20,
W4,Hugo Martin,Kemi Adeyemi,2025-11-10,
